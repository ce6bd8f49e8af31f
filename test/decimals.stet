// Tries every number that the fast path can decode, since no proof shows that its way of placing
// the decimal point rounds as a division does.
import /src/decimals { Places }

fn main() -> u8 {
  for places in 0..=7 {
    divisor = F64(Int(10).pow(places))
    var wrong = 0
    for whole in i32(-99_999_999)..=i32(99_999_999) {
      wrong += Int(decimals.decimal(whole, Places(places)) != F64(whole) / divisor)
    }

    if wrong > 0 {
      Log.line("{wrong} numbers with {places} decimals are wrong")
      return 1
    }
  }

  0
}
