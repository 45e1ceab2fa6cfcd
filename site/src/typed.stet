import ../../share/direction

// A text that someone typed, which runs the way of its first letter whatever is around it. A field,
// or a block that has nothing else in it, can say `dir="auto"` instead.
pub view Typed(text: Str) { <bdi>{direction.balanced(text)}</bdi> }
