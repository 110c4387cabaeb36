// Amounts of space, as they're written on the command line.
import printf
import settings

// Its units are powers of 1,024, as in 500M or 1.5T.
pub data Amount { bytes: Int } where bytes > 0

pub Amount is Shown {
  fn text(self) -> Text { printf.format_size(@bytes, :binary) }
}

pub Amount is FromText {
  misfit = "must be a size above 0, such as 500M or 1.5T"

  fn read(text: Str) -> Amount? {
    bytes = try settings.SizeBase.binary.parse_size(text)
    if bytes > 0 { Amount { bytes } } else { none }
  }
}

// A limit on a folder, written as FOLDER=SIZE.
pub data Allowance { folder: Text, limit: Amount }

pub Allowance is Shown {
  fn text(self) -> Text { "{@folder}={@limit}" }
}

pub Allowance is FromText {
  misfit = "must be a folder and a size above 0, such as builds=500G"

  fn read(text: Str) -> Allowance? {
    (folder, size) = text.cut_last('=')
    Allowance { folder, limit: try Amount.read(try size) }
  }
}

expect Allowance.read("a=b=2K") == Allowance { folder: "a=b", limit: Amount { bytes: 2048 } }
expect Allowance.read(each("a", "a=", "a=0")) is none
expect Amount.read("1.5K") == Amount { bytes: 1536 }
expect Amount.read(each("0", "-1G", "lots", "99999999P")) is none
