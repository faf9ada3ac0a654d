// Counts how often each form of a phrase was found.
import ./display

pub data Count { form: Text, times: Int }

// A row's form is the text in its brackets, with each run of white space as one space.
spec fn form_of(bracketed: Str) -> [u8] { single_spaced(bracketed.chars.remaining()) }

spec fn single_spaced(chars: [Char]) -> [u8] {
  last = chars.last() else return []
  earlier = chars[..chars.size - 1]
  if not last.is_space() { return single_spaced(earlier) + "{last}" }
  if ends_in_space(earlier) { single_spaced(earlier) } else { single_spaced(earlier) + " " }
}

spec fn ends_in_space(chars: [Char]) -> Bool { chars.last() is some(last) and last.is_space() }

fn form_in(bracketed: Str) -> Text {
  claim result == form_of(bracketed)
  claim if display.is_safe(bracketed) { display.is_safe(result) }

  proof if display.is_safe(bracketed) { display.chars_are_safe(bracketed) }
  var form = "", follows_space = false
  spec var done: [Char] = []
  for char in bracketed.chars {
    invariant done + _rest.chars.remaining() == bracketed.chars.remaining()
    invariant form == single_spaced(done) and follows_space == ends_in_space(done)
    invariant if display.is_safe(bracketed) { display.is_safe(form) }

    if not char.is_space() { form.push_char(char) } else if not follows_space { form.push(' ') }
    follows_space = char.is_space()
    spec done = done + [char]
  }

  form
}

// The first row with this form, or else the end of the rows.
spec fn first_row(rows: [Str], form: [u8]) -> Int {
  rows.find_where(row => form_of(row) == form) else rows.size
}

// The more frequent form comes first, or else the one that was found first.
spec fn is_before(a: Count, b: Count, rows: [Str]) -> Bool {
  a.times > b.times or a.times == b.times and first_row(rows, a.form) < first_row(rows, b.form)
}

// `rows` has the text in each row's brackets.
pub fn count_forms(rows: [Str]) -> List<Count> {
  claim result.sum(count => count.times) == rows.size
  claim every count in result {
    count.times > 0 and count.times == rows.count(row => form_of(row) == count.form)
  }

  claim every j in 0..result.size {
    every i in 0..j { is_before(result[i], result[j], rows) }
  }

  claim if rows.all(row => display.is_safe(row)) {
    every count in result { display.is_safe(count.form) }
  }

  var times_by_form = Map<Text, Int>()
  for at, row in rows {
    invariant times_by_form.entry_list().sum(entry => entry.value) == at
    invariant every form: Text {
      (times_by_form.get(form) else 0) == rows[..at].count(earlier => form_of(earlier) == form)
    }

    invariant every form, times in times_by_form { times > 0 and first_row(rows, form) < at }
    invariant if rows.all(each_row => display.is_safe(each_row)) {
      every form, _ in times_by_form { display.is_safe(form) }
    }

    invariant every j, later in times_by_form.entry_list() {
      every i in 0..j {
        first_row(rows, times_by_form.entry_list()[i].key) < first_row(rows, later.key)
      }
    }

    times_by_form.increment(form_in(row))
  }

  // A Map keeps its forms in the order of their first rows, and the sort is stable.
  times_by_form.map((form, times) => Count { form, times }).sorted_by(count => -count.times)
}
