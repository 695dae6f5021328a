import markup

// A style sheet with one CSS animation. `transform` is given how far through it is, from 0 to 1.
// A template can't put values in a style sheet, so `transform` must return only our own numbers.
//
// If an animation only transforms, Chromium plays it on another thread for some shapes and not for
// others, so a conker would be painted ahead of its string and its ring. Changing `order` too,
// which means nothing in SVG, keeps every shape on one thread and one clock.
pub fn sampled(name: Str, transform: fn(F64) -> Text) -> Html {
  var frames = ""
  for percent in 0..=100 {
    frames.add("{percent}% \{ transform: {transform(F64(percent) / 100.0)}; order: {percent} }\n")
  }

  markup.any_html("<style>@keyframes {name} \{\n{frames}}</style>")
}
