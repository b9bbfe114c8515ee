# The bytes of a message
A message is the tables' version in LEB128, which is one byte up to 127, and then a number, highest byte first. Between the two, a correction has a zero byte and then a byte for its revision, from 1 to 99. These are the number's digits, from the lowest. A code's digit is its position among its table's sorted codes, and a ranged value's is its distance from the range's minimum.

| Digit | Radix |
|-|-|
| vessel, then day | the size of its range |
| how many hauls the report has | `max_hauls` + 1 |
| the position of this message's first haul | that count, or 1 if it's 0 |
| *for each haul, from the last to the first:* | |
| area, then gear | the size of its table |
| form: the size of a list, or L + 1 for a mask | L + 2 |
| a list, with a digit for each species caught | S |
| or a mask, with a digit for each species in the table | 2 |
| a weight for each species caught | the size of that species' range |
| *and on top,* a 1 that marks the end | |

S is the number of species in the table, and L is the longest list, up to S, for which S^L ≤ 2^S. Species and weights go in order of code.

`unpack` reads a record only in this one spelling. It refuses a padded version, zeros in front of the number other than a correction's one, and a mask where a list is due, as damaged. src/format.stet states the same format for the proofs.
