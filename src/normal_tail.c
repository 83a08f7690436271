// The C side of normal_tail.stet.
// cc: -lm
#include <math.h>
#include "stet.h"

// erfc starts to lose digits to underflow near z = 37.5, and is 0 by 38.5. The series below is
// already exact to the last digit or so at 30.
static const double far_tail = 30.0;

// The chance that a normal variable is more than z standard deviations above its mean.
static double tail(double z) { return erfc(z * M_SQRT1_2) / 2; }

// The logarithm of tail(z) for a large z, without ever forming the probability:
//   tail(z) = exp(-z^2 / 2) / (z sqrt(2 pi)) * (1 - 1/z^2 + 3/z^4 - 15/z^6 + ...)
static double log_far_tail(double z) {
  double r = 1 / (z * z);
  double series = -r * (1 - 3 * r * (1 - 5 * r * (1 - 7 * r * (1 - 9 * r * (1 - 11 * r)))));
  return -z * z / 2 - log(z) - log(2 * M_PI) / 2 + log1p(series);
}

static double log_tail(double z) {
  // Below the mean the probability is nearly 1, so go by how much it falls short of that.
  if (z < 0) return log1p(-tail(-z));
  if (z < far_tail) return log(tail(z));
  return log_far_tail(z);
}

static double normal_tail_surprise(double z) { return -log_tail(z) / M_LN10; }
