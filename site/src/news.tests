import ./item { first_draft }

// A tab that's still running an earlier version of the page has to understand this one.
test "news of a change is written as it always was, and is read back" {
  (value, message): (Value, Text) = each(
    (:muted(true), `{"item":"muted","text":"true"}`),
    (:last_opened("Sash"), `{"item":"last_opened","text":"Sash"}`),
    (:steps("Sash", [:hint]), `{"item":{"steps":"Sash"},"text":"[\"hint\"]"}`),
  )
  expect message_for(value) == message and read_change(message) == value
}

expect read_change(message_for(:draft(first_draft))) == Value.draft(first_draft)
expect read_change(`{"item":"draft","text":"true"}`) is none
