// One drawing in a project's register.
import ./words { Title }

const number_bytes = ascii_set("ABCDEFGHIJKLMNOPQRSTUVWXYZ0123456789.-_")

// There are no small letters, so that "a-101" can't become a second sheet beside "A-101".
pub type SheetNumber = Text
  where is_sheet_number(it),
    "must be up to 32 capitals, digits, dots, hyphens or underscores, beginning with a capital or a digit"

fn is_sheet_number(text: Str) -> Bool {
  text.bytes.first() is some('A'..='Z' | '0'..='9')
    and text.size <= 32
    and text.bytes.all(byte => number_bytes.has(byte))
}

// `revision` is that of the sheet's latest issue, and `holder` is the drafter who has claimed it.
pub data Sheet { title: Title, revision: Int, holder: Text? = none }

expect ["A-101", "S2.01", "7", "M_1"].all(number => SheetNumber.of(number) is not none)
expect ["", "a-101", "A 101", "..", "A/1", "É1"].all(number => SheetNumber.of(number) is none)
expect SheetNumber.of("A".repeat(32)) is not none and SheetNumber.of("A".repeat(33)) is none
