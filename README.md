# sidings

Counts the departure orders that a depot's dead-end sidings and through loops can produce.

## The depot file
Each line is one of these, and `#` starts a comment.

| Line | Meaning |
|-|-|
| `train NAME LENGTH` | The next train to arrive. There can be up to nine. |
| `siding NAME LENGTH` | A dead-end track, which releases the last train in. |
| `loop NAME LENGTH` | A through track, which releases the first train in. |
| `order NAME NAME ...` | A required departure order, which names every train once. |
| `main-line no` | No train can run straight through without using a track. The default is `yes`. |

A name is one word. A length is in meters, with up to two decimals, as in `200.19` or `200,19`.
