# The proofs
Nothing in this folder runs. It's kept apart so that the code in src/ can be read without it. A term
that a module's own claims use, or a short lemma about one of its functions, stays in that module.

## Where to begin
To learn what's promised, read the claims on the four exports in [kolam.stet](../../kolam.stet), and
the `spec fn`s that they name. Those need a reader's judgment. The lemmas, each a `proof fn`, are
checked by `stet prove`, so read them only to learn why a claim holds, or to mend its proof.

These five are modules. Each defines an idea at its top, and then proves facts about it.

| File | What it defines | What it shows |
|-|-|-|
| connection.stet | `on_one_loop` | Being on one loop is an equivalence. Most of the rest builds on this. |
| splicing.stet | `joins_two_loops` | Another setting only relinks the four strokes at its gap. Where two loops meet, that makes them one. |
| forest.stet | `join_count` | Connecting as much takes at least as many joins. |
| enclosing.stet | `goes_around` | Each dot is inside a loop. |
| blocking.stet | `keep_apart` | The finished loops meet only at pins, which alone keep them apart. |

These six are parts of a module in src/, so they share its imports and its private names.

| File | Part of | What it shows |
|-|-|-|
| tracing.stet | tracing | Tracing finds each loop once. |
| joining.stet | joining | The union-find keeps up with the real loops, and nothing is left to join. |
| fewest.stet | joining | No answer that joins as much stands up fewer flat mirrors. |
| named.stet | joining | Her flips and the rest make one list that keeps the rules. |
| moves.stet | moves | The moves spell out the line, and no repeat is shorter. |
| teaching.stet | teaching | A loop is still the same when it's taught from where a move begins. |

For the main argument, read connection, splicing, tracing and joining, in that order.

The folder proofs/found/, at the project's top, isn't for reading. `stet prove` saves its long
searches there, to be committed.
