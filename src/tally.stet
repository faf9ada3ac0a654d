// Counts how often each form of a phrase was found.
import ./display
import ./search_key { SearchKey }

pub data Count { form: Text, times: Int }

// A row's form is the text in its brackets, with each run of white space as one space.
spec fn form_of(bracketed: Str) -> [u8] { search_key.key_of(bracketed.chars.remaining(), :matters) }

// The first row with this form, or else the end of the rows.
spec fn first_row(rows: [Str], form: [u8]) -> Int {
  rows.find_where(row => form_of(row) == form) else rows.size
}

// The more frequent form comes first, or else the one that was found first.
spec fn is_before(a: Count, b: Count, rows: [Str]) -> Bool {
  a.times > b.times or a.times == b.times and first_row(rows, a.form) < first_row(rows, b.form)
}

// `rows` has the text in each row's brackets.
pub fn count_forms(rows: [Str]) -> List<Count> {
  claim result.sum(count => count.times) == rows.size
  claim every count in result {
    count.times > 0 and count.times == rows.count(row => form_of(row) == count.form)
  }

  claim every j in 0..result.size {
    every i in 0..j { is_before(result[i], result[j], rows) }
  }

  claim if rows.all(row => display.is_safe(row)) {
    every count in result { display.is_safe(count.form) }
  }

  var times_by_form = Map<Text, Int>()
  for at, row in rows {
    invariant times_by_form.entry_list().sum(entry => entry.value) == at
    invariant every form: Text {
      (times_by_form.get(form) else 0) == rows[..at].count(earlier => form_of(earlier) == form)
    }

    invariant every form, times in times_by_form { times > 0 and first_row(rows, form) < at }
    invariant every j, later in times_by_form.entry_list() {
      every i in 0..j {
        first_row(rows, times_by_form.entry_list()[i].key) < first_row(rows, later.key)
      }
    }

    times_by_form.increment(SearchKey(row, :matters).text)
  }

  prove every row in rows {
    if display.is_safe(row) { display.is_safe(form_of(row)) }
  } by {
    display.chars_are_safe(row)
    search_key.key_is_safe(row.chars.remaining())
  }

  // A Map keeps its forms in the order of their first rows, and the sort is stable.
  times_by_form.map((form, times) => Count { form, times }).sorted_by(count => -count.times)
}
