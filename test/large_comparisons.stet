// Runs long studies that have comparisons, and prints their times.

import unearth { Comparison }
import ./support { noise, recover, six_fields }

fn main() {
  comparisons: List<Comparison> = [
    Comparison.sum("total", "income", "debt"),
    Comparison.difference("left", "income", "debt"),
    Comparison.ratio("load", "debt", "income", 100),
  ]

  recover("a listed ratio", six_fields(), comparisons, 30_000, 2, input => {
    "{input[1].as_number() * 100 >= 43 * input[0].as_number()}"
  })

  recover("a limit between steps", six_fields(), comparisons, 10_000, none, input => {
    "{input[1].as_number() * 3 >= input[0].as_number()}"
  })

  recover("noise", six_fields(), comparisons, 10_000, none, noise)
}
