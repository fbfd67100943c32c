// What the tests of several modules share. It may call the program, which the models mustn't.

// These are for a test's drawn inputs.
pub type OneTo<most> = Int where 1 <= it <= most
pub type ZeroTo<most> = Int where 0 <= it <= most
pub type Percent = ZeroTo<100>
