// Fills in the report's tables of breaker openings: one for all the aligned recordings, and one for
// each clock among the others.
import ./breakers { Event }
import ./clock
import ./order { Opening }

// The openings that can be compared: those of every aligned recording, or of one that's unaligned
// and any that are tied to it.
pub type Group = aligned | unaligned(Int)

pub data Table { group: Group, rows: List<List<Text>>, unknown_orders: List<Text> }

fn group_of(event: Event) -> Group {
  if event.opening.onset is none { :unaligned(event.opening.clock_owner()) } else { :aligned }
}

pub fn of_openings(events: [Event], recordings: Size) -> List<Table> {
  proved require is_in_order(events)
  proved require every event in events { 0 <= event.opening.clock_owner() < recordings }

  // Each opening is in one table, with all that it can be compared with.
  claim every event in events {
    any table in result { table.group == group_of(event) }
  }

  claim every j, table in result {
    every i in 0..j { result[i].group != table.group }
  }

  claim every table in result {
    lists(table, events.filter(event => group_of(event) == table.group))
  }

  var tables = List<Table>()
  if table_of(:aligned, events) is some(table) { tables.push(table) }
  for number in 0..recordings {
    invariant every table in tables { not (table.group is :unaligned(n) and n >= number) }
    invariant every event in events {
      (event.opening.onset is none and event.opening.clock_owner() >= number)
        or any table in tables { table.group == group_of(event) }
    }

    if table_of(:unaligned(number), events) is some(table) { tables.push(table) }
  }

  tables
}

fn table_of(group: Group, events: [Event]) -> Table? {
  proved require is_in_order(events)
  claim (result is none) == every event in events { group_of(event) != group }
  claim if result is some(table) {
    table.group == group and lists(table, events.filter(event => group_of(event) == group))
  }

  own = events.filter(event => group_of(event) == group)
  if own.is_empty() { return none }
  Table { group, rows: rows(own), unknown_orders: unknown_orders(own) }
}

pub spec fn is_in_order(events: [Event]) -> Bool {
  order.is_in_order(events.map(event => event.opening))
}

spec fn lists(table: Table, events: [Event]) -> Bool {
  opaque
  all = events.map(event => event.opening)
  table.rows.size == events.size
    and (every i, event in events { is_row(table.rows[i], event, all) })
    and are_unknown_orders(table.unknown_orders, events)
}

spec fn is_row(row: [Text], event: Event, all: [Opening]) -> Bool {
  (first, last) = (order.first_place(event.opening, all), order.last_place(event.opening, all))
  row.size >= 2
    and row[0]
      == (if first == last {
        signed_decimal(first)
      } else {
        signed_decimal(first) + "-" + signed_decimal(last)
      })
    and row[1] == event.breaker
    and row[2..] == times(event.opening)
}

// There's a line for each pair whose order isn't known either way, and no other line.
spec fn are_unknown_orders(lines: [Text], events: [Event]) -> Bool {
  (every j, b in events {
    every i in 0..j {
      if order.are_unordered(events[i].opening, b.opening) {
        lines.has(unknown_order(events[i], b))
      }
    }
  })
    and every line in lines {
      any j, b in events {
        any i in 0..j {
          order.are_unordered(events[i].opening, b.opening) and line == unknown_order(events[i], b)
        }
      }
    }
}

// "2-3" means second or third.
fn rows(events: [Event]) -> List<List<Text>> {
  claim result.size == events.size
  claim every i, event in events { is_row(result[i], event, events.map(each => each.opening)) }

  all = events.map(event => event.opening)
  events.map(event => {
    (first, last) = event.opening.places(all)
    place = if first == last { "{first}" } else { "{first}-{last}" }
    [place, event.breaker] + times(event.opening)
  })
}

// When it was seen open, and for an aligned recording the earliest and latest that it can have
// been.
pub fn times(opening: Opening) -> List<Text> {
  claim if opening.onset is none { result == [clock.format(opening.first_open)] }
  claim if opening.after_fault() is some((earliest, latest)) {
    result.size == 3
      and result[1] == clock.in_milliseconds(earliest)
      and result[2] == clock.in_milliseconds(latest)
  }

  onset = opening.onset else return [clock.format(opening.first_open)]
  (earliest, latest) = opening.after_fault() else panic("an aligned opening has an onset")
  [opening.first_open - onset.likeliest, earliest, latest].map(
    micros => clock.in_milliseconds(micros)
  )
}

fn unknown_orders(events: [Event]) -> List<Text> {
  proved require is_in_order(events)
  claim are_unknown_orders(result, events)

  pairs = order.unknown_pairs(events.map(event => event.opening))
  pairs.map(((i, j)) => unknown_order(events[i], events[j]))
}

fn unknown_order(a: Event, b: Event) -> Text { "No known order: {a.breaker} and {b.breaker}" }
