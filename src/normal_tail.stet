// The tail of the normal distribution, from the GNU C library. normal_tail.c answers the port.

pub type Surprise = F64 where it >= 0.0

pub port NormalTail {
  // Returns -log10 of the chance that a normal variable is more than `z` standard deviations above
  // its mean. So 3 means one chance in a thousand.
  surprise(z: F64) readonly -> Surprise
}
