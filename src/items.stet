// What gets filed.

// A message, an upload, a task or anything else that gets filed.
pub data Item {
  // Names the item in a preview.
  id: Text,
  // Pairs of a name and a value. A name may repeat, as it does for a message's recipients.
  fields: List<(Text, Text)> = [],
  labels: List<Text> = [],
}
