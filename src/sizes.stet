// Sizes as people write them. Every unit is a power of 1,024.
import printf
import settings { SizeBase }

pub data Amount { bytes: Size }

pub Amount is Shown, FromText {
  misfit = "has to be a size of up to 64P, such as 500M or 1.5G"

  fn text(self) -> Text { "{@bytes}" }

  fn read(text: Str) -> Amount? {
    Amount { bytes: try Size.of(try SizeBase.binary.parse_size(text)) }
  }
}

pub fn show(bytes: Int) -> Text { printf.format_size(bytes, :binary) }

expect Amount.read("1.5K") == Amount { bytes: 1536 }
expect Amount.read(each("", "-1", "lots", "65P")) is none
expect show(-1536) == "-1.5 KiB"
