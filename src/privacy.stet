// Proves that an outsider learns nothing of a reference's private advice, or of how often it has
// been reworded, from the exports that read those. The claims in src/main.stet show that there are
// no others. Nothing calls this code.
import calls { Edit, Seen }
import server/backend { Tx, User }
import server/private_rows { Private }
import ./access { advice_for, rewordings_for }
import ./passage_views
import ./profiles
import ./reference_cards { advised, ReferenceCard }
import ./references { Withdrawal, Words }
import ./rows { Advice }
import ./state { State }

// A reference, with other advice and another count that it might have had. With none, that row is
// gone.
pub data Secret { reference_id: Text, other: Private<Advice>?, rewordings: Private<Int>? }

// This doesn't ask src/access.stet, or a slip there would change the rule along with the code.
fn Secret.is_known_to(self, db: State, user_id: Str) -> Bool {
  db.references.get(@reference_id) is some(it)
    and (user_id == it.writer_id or user_id == it.sailor_id)
}

fn Secret.swap_in(self, edit db: State) {
  if @other is some(advice) {
    db.advice.put(@reference_id, advice)
  } else {
    db.advice.remove(@reference_id)
  }

  if @rewordings is some(count) {
    db.rewordings.put(@reference_id, count)
  } else {
    db.rewordings.remove(@reference_id)
  }
}

type Outcome<T: Owned, E: Owned> = replied(T) | refused(E)

fn outcome<T: Owned, E: Owned>(ask: fn() -> T fails E) -> Outcome<T, E> {
  :replied(ask() catch refusal { return :refused(refusal) })
}

pub fn a_profile_keeps_it(edit db: State, user: User, secret: Secret, id: Text) -> ProofOnly<Bool>
    fails nothing {
  claim result

  if secret.is_known_to(db, user.id) { return proof_only(true) }
  before = outcome(() => profiles.one(user, db, id))
  secret.swap_in(edit db)
  proof cards_agree(old db, db, user.id)
  after = outcome(() => profiles.one(user, db, id))
  proof_only(identical(before, after))
}

pub fn a_passage_keeps_it(edit db: State, user: User, secret: Secret, id: Text) -> ProofOnly<Bool>
    fails nothing {
  claim result

  if secret.is_known_to(db, user.id) { return proof_only(true) }
  before = outcome(() => passage_views.one(user, db, id))
  secret.swap_in(edit db)
  proof cards_agree(old db, db, user.id)
  after = outcome(() => passage_views.one(user, db, id))
  proof_only(identical(before, after))
}

// An outsider can't test a guess by sending it as the words that they began from.
pub fn rewording_keeps_it(
  edit db: State,
  edit tx: Tx,
  secret: Secret,
  id: Text,
  seen: Seen<Int>,
  change: Edit<Words>,
) -> ProofOnly<Bool> fails nothing {
  claim result

  if secret.is_known_to(db, tx.user_id) { return proof_only(true) }
  var swapped = copy db

  // allow(lost-edit): only the two outcomes are compared
  secret.swap_in(edit swapped)
  before = outcome(() => references.reword(edit db, edit tx, id, seen, change))
  after = outcome(() => references.reword(edit swapped, edit tx, id, seen, change))
  proof_only(identical(before, after))
}

pub fn a_preview_keeps_it(edit db: State, user: User, secret: Secret, id: Text) -> ProofOnly<Bool>
    fails nothing {
  claim result

  if secret.is_known_to(db, user.id) { return proof_only(true) }
  before = outcome(() => references.withdrawal(user, db, id))
  secret.swap_in(edit db)
  after = outcome(() => references.withdrawal(user, db, id))
  proof_only(identical(before, after))
}

pub fn withdrawing_keeps_it(
  edit db: State,
  edit tx: Tx,
  secret: Secret,
  seen: Seen<Withdrawal>,
) -> ProofOnly<Bool> fails nothing {
  claim result

  if secret.is_known_to(db, tx.user_id) { return proof_only(true) }
  var swapped = copy db

  // allow(lost-edit): only the two outcomes are compared
  secret.swap_in(edit swapped)
  before = outcome(() => references.withdraw(edit db, edit tx, seen))
  after = outcome(() => references.withdraw(edit swapped, edit tx, seen))
  proof_only(identical(before, after))
}

proof fn cards_agree(one: State, other: State, user_id: Text) {
  require every id: Text {
    advice_for(one, user_id, id) == advice_for(other, user_id, id)
      and rewordings_for(one, user_id, id) == rewordings_for(other, user_id, id)
  }

  claim every shown: List<ReferenceCard> {
    identical(advised(one, user_id, shown), advised(other, user_id, shown))
  }
}
