// Carries what is known of each lot's history over to its account in the revision.
import ../cutting { lists_felled, lists_standing }
import ../history { LotHistory, cover_contract }
import ../rules { Account, account }
import ../sale { Sale }
import ../substitutes { offered_or_short, owed_for }
import ../timber { Revision }

spec fn shows(lines: Account, history: LotHistory) -> Bool {
  lines.lot == history.lot
    and is_permutation(lines.losses, history.losses)
    and lists_felled(lines.harvested, history)
    and lists_standing(lines.standing, history)
    and lines.offered_or_short == owed_for(history.losses, history.lot)
}

pub proof fn accounts_keep_rules(sale: Sale, lots: [LotHistory], revision: Revision) {
  require cover_contract(lots, sale)
  require every history in lots {
    every stand in sale.contract.stands {
      if stand.name == history.stand { shows(account(revision, stand, history.lot), history) }
    }
  }

  claim every stand in sale.contract.stands {
    every lot in stand.lots { account(revision, stand, lot).keeps_rules() }
  }

  prove every stand in sale.contract.stands {
    every lot in stand.lots { account(revision, stand, lot).keeps_rules() }
  } by {
    prove every history in lots {
      if history.follows(sale, stand) { account(revision, stand, history.lot).keeps_rules() }
    } by {
      account_keeps_rules(sale, history, account(revision, stand, history.lot))
    }
  }
}

proof fn account_keeps_rules(sale: Sale, history: LotHistory, lines: Account) {
  require history.follows(sale, lines.stand) and shows(lines, history)
  claim lines.keeps_rules()
}
