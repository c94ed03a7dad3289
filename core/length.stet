// The number of steps in a chain.

pub type Length = Int where it >= 0

// Stands for the length of a chain that doesn't exist.
pub const endless = Int.max_value()

pub fn one_longer(length: Length) -> Length {
  if length == endless { endless } else { length + 1 }
}
