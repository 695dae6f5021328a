import markup

// A style sheet with one CSS animation. `transform` is given how far through it is, from 0 to 1.
// A template can't put values in a style sheet, so `transform` must return only our own numbers.
pub fn sampled(name: Str, transform: fn(F64) -> Text) -> Html {
  var frames = ""
  for percent in 0..=100 {
    frames.add("{percent}% \{ transform: {transform(F64(percent) / 100.0)} }\n")
  }

  markup.any_html("<style>@keyframes {name} \{\n{frames}}</style>")
}
