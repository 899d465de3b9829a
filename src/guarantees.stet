// What a user can rely on, put together from the claims of the other modules. The parts in
// guarantees/ state it, one subject each, and proofs/guarantees has their lemmas.
part guarantees/passing, guarantees/lengths, guarantees/lists, proofs/guarantees

import ./blanks
import ./cases { Kind, kind_of }
import ./checker
import ./cutting
import ./length { Length, Mm, PositiveLength }
import ./named
import ./plan { Outcome, PieceId, Plan, Step, are_pieces_apart, depth_after }
import ./proofs/apart
import ./rules { Issue, Made, Results, follow, meets, steel_after, steps_taken }
import ./sizing { Stock }
