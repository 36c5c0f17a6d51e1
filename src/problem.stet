// Why a sale can't be revised.

pub table Reason    | explanation: Str {
  blank_name        | "a name can't be blank"
  two_spellings     | "is spelled in another way elsewhere"
  listed_twice      | "is listed twice"
  unknown_grade     | "isn't on the list of grades"
  unknown_stand     | "the stand is in neither the contract nor the register"
  not_contracted    | "the contract has no such wood"
  protected_stand   | "is protected, so it can't be on a cutting list"
  before_signing    | "is dated before the contract was signed"
  in_the_future     | "is dated after the day of the revision"
  infested_later    | "says that the infestation began after the survey"
  not_a_downgrade   | "the new grade has to be worse than the old one"
  replaced_too_much | "more is replaced than was contracted"
  more_than_stands  | "finds more damaged wood than is standing"
  overcut           | "cuts more than is standing at that grade or a better one"
  no_salvage_price  | "has no salvage price"
  too_large         | "is too large to hold exactly"
  rising_price      | "the worse grade can't fetch more than the better one"
  not_registered    | "the stand isn't in the register"
  due_too_early     | "is due before its own date"
  no_volume         | "has no volume"
  wrong_price       | "the price isn't that of the lot it replaces"
  worse_grade       | "the wood is of a worse grade than the lot it replaces"
  sold_stand        | "the stand is sold or in the contract"
  infested_stand    | "a survey had already found beetles in the stand"
  more_than_stock   | "the acceptances add up to more than the stock"
  before_acceptance | "is dated before that wood was accepted"
  nothing_bought    | "the stand has neither contracted nor accepted wood"
}

// `subject` says which part of the sale is at fault, in the forester's own names.
pub data Problem { subject: Text, reason: Reason }

pub Problem is Shown {
  fn text(self) -> Text { "{@subject}: {@reason.explanation}" }
}

internal fn refuse_if(is_wrong: Bool, subject: Str, reason: Reason) {
  if is_wrong { fail Problem { subject, reason } }
}
