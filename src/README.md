# A map of the package
The code is in this folder, and its invariants and lemmas are in proofs/. A function's claims are at the top of the function. To see what's promised, read promises.stet, and then ../proved.stet.

## The searches
| Search | Code | Proofs |
|-|-|-|
| Dijkstra's search and A* | one_way.stet | proofs/one_way/ |
| Changing their goals | `with_goals` in one_way.stet, and new_goals.stet | proofs/new_goals/ |
| Bidirectional search | bidirectional.stet | proofs/bidirectional/ |
| Alternatives | alternatives.stet | proofs/alternatives/ |
| Varied routes | varied.stet explores, and survey.stet chooses | proofs/varied/ |

In each folder of proofs, answer.stet says what stays true of the search, and why that makes its answer right. Any pausing.stet says why pauses change nothing. The other files have the lemmas that those rest on.

## What they share
| What | Code | Proofs |
|-|-|-|
| What a search has explored, its queue and its loop | frontier.stet | proofs/frontier/ |
| Remembering estimates | estimates.stet | proofs/frontier/answer.stet |
| Dropping ways that have been beaten | pruning.stet | proofs/frontier/pruning.stet |
| Costs, and facts about sums and walks | costs.stet | proofs/walks.stet |
| Counting down a budget | budget.stet | |

A file of proofs is a `part of` the module whose private fields or types it's about, so one folder may have parts of several. The proofs/ at the project's top is another thing: it holds the searches that `stet prove` has saved.

## Tests
The tests are in ../tests/, and all that they share is in ../tests/helpers/, where model.tests has the exhaustive search. The scripts are in ../test/ and ../slow/.
