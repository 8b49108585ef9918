import random
import tasks

// Makes a book cover's scope.
pub fn cover(places: Str, first: Str, last: Str) -> Scope {
  Scope {
    medium: "book_cover",
    territory: Territory.read(places) else panic("not a territory"),
    starts_on: Day.read(first) else panic("not a day"),
    ends_on: Day.read(last) else panic("not a day"),
  }
}

test "permissions that follow one another cover a use together" {
  held = [cover("GB", "2028-01-01", "2028-12-31"), cover("world", "2027-01-01", "2027-12-31")]
  expect gaps(cover("GB", "2027-01-01", "2028-12-31"), held).is_empty()
}

test "one missing day is a gap" {
  held = [cover("GB", "2027-01-01", "2028-02-28"), cover("GB", "2028-03-01", "2028-12-31")]
  expect gaps(cover("GB", "2027-01-01", "2028-12-31"), held)
    == [cover("GB", "2028-02-29", "2028-02-29")]
}

test "another medium covers nothing" {
  use = cover("GB", "2027-01-01", "2027-12-31")
  expect gaps(use, [Scope { ..use, medium: "poster" }]) == [use]
}

test "a gap is cut by time and then by place, and alike neighbors are joined" {
  held = [cover("GB", "2028-01-01", "2028-12-31"), cover("GB", "2029-01-01", "2029-12-31")]
  expect gaps(cover("world", "0001-01-01", "9999-12-31"), held) == [
    cover("world", "0001-01-01", "2027-12-31"),
    cover("world except GB", "2028-01-01", "2029-12-31"),
    cover("world", "2030-01-01", "9999-12-31"),
  ]
}

// With so few places and days, generated scopes often overlap.
type Few = Int where 0 <= it <= 5
data Sample { places: Few, start: Few, more_days: Few }

fn Sample.scope(self) -> Scope {
  places = ["GB", "FR", "FR,GB", "world", "world except GB", "US"][@places]
  cover(places, "2027-01-0{1 + @start}", "2027-01-{(1 + @start + @more_days).zero_pad(2)}")
}

test "gaps are few, and in order of time" (wanted: Sample, held: List<Sample>) {
  found = gaps(wanted.scope(), held.map(sample => sample.scope()))
  expect found.size <= 2 * held.size + 1
  for at in 1..found.size { expect found[at - 1].ends_on < found[at].starts_on }
}

// POST /uses works these out inside its transaction, and fails if that takes a few seconds.
fn gaps_within_a_second(wanted: Scope, held: [Scope]) -> List<Scope> {
  tasks.isolated(limits: tasks.Limits { cpu: :total(1s) }, () => gaps(wanted, held))
}

test "a use's gaps are found quickly among 50 clients' 200 exclusive rights" {
  use = cover("world", "2030-01-01", "2099-12-31")
  right = cover("GB", "2030-01-01", "2030-01-01")
  held = List.filled_by(50 * 200, at => {
    on = right.starts_on + Day(2 * at)
    Scope { ..right, starts_on: on, ends_on: on }
  })

  expect gaps_within_a_second(use, held).size == 2 * held.size
}

// The rights may follow one another, overlap, nest or share a first or last day.
test "the time for a use's gaps doesn't depend on how the rights lie, or on their order" {
  use = cover("world", "2030-01-01", "2299-12-31")
  territories = "AR AT AU BE BR CA CH CN DE DK ES FI FR GB IE IN IT JP MX NL NO NZ PL SE US".words()
    .map(code => cover(code, "2030-01-01", "2030-01-01").territory)
  (start_step, end_step, days) =
    each((3, 3, 1), (1, 1, 20), (1, 1, 20_000), (1, -1, 20_000), (0, 1, 1), (1, 0, 20_000))
  var held = List.filled_by(50 * 200, at => Scope {
    ..use,
    territory: territories[at % territories.size],
    starts_on: use.starts_on + Day(at * start_step),
    ends_on: use.starts_on + Day(at * end_step + days),
  })

  var rng = random.new(1)
  if each(false, true) { rng.shuffle(edit held) }
  expect gaps_within_a_second(use, held).size <= 2 * held.size + 1
}
