import ../samples { garden }
import ./drawn { fields, numbers }

test "each panel says which strings it shows, and numbers its conkers as the list does" {
  (ideal, some(rounded)) = svg(Plan(garden())).cut_text(`id="rounded"`) else panic("it has both")
  expect fields(ideal, `class="heading" y="28">`, "<") == ["Ideal strings"]
  expect fields(rounded, `class="heading" y="28">`, "<") == ["Rounded to the ruler"]
  for shown in [ideal, rounded] {
    expect numbers(shown, "y='84'>", "<") == List.filled_by(12, at => F64(at + 1))
  }
}
