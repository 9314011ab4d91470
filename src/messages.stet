// How amounts, accounts and failures are shown to the user.
import io
import json
import printf

// The message may hold a sender's text.
pub fn print_failure(message: Str) { io.print_error(printf.replace_control_chars(message)) }

// The account is the sender's text, so it's quoted in a way that it can't break out of.
pub fn quoted(account: Str) -> Text {
  claim every char in result.chars.remaining() { not char.is_unsafe_to_print() }

  printf.replace_control_chars(json.quote(account))
}

pub fn cents(amount: Int) -> Text { amount.with_noun("cent", "cents") }

pub fn proofs(count: Int) -> Text { count.with_noun("proof", "proofs") }
