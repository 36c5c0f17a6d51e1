// Which names are second spellings of one stand.
import ../helpers { on }
import ../problem { Problem }
import ../sale { Sale }
import ../timber { revise }
import ./common { finds, offers, with_ridge }

// North has lost 120, and it and Ridge have these names instead.
fn renamed(sold: Text, available: Text) -> Sale {
  var sale = with_ridge([finds(on(10, 6), [(120, "B")], stand: sold)])
  sale.contract.stands[0].name = sold
  sale.register[0].name = available
  sale
}

test "a control character doesn't make a sold stand another one" {
  control = each('\u{7f}', '\u{0}', '\u{8}', '\u{1a}', '\u{1b}', '\u{9d}')
  expect revise(renamed("North", "North{control}")) fails Problem { reason: :two_spellings, .. }
}

test "an accent or a tab tells two stands apart, and a name may have a control character" {
  (sold, available) = each(("Ödön", "Odon"), ("1\t12", "11\t2"), ("North", "Ridge\u{7f}"))
  expect offers(renamed(sold, available)) == ["120 {available} for {sold}"]
}

test "a Turkish name in capitals is the same name" {
  (sold, available) = each(
    ("Kızıl", "KIZIL"),
    ("Işık", "IŞIK"),
    ("İnce", "ince"),
    ("I\u{307}nce", "ince"),
    ("Kızıl", "Kizil"),
  )

  expect revise(renamed(sold, available)) fails Problem { reason: :two_spellings, .. }
}
