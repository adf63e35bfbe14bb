// Compares what several calls say is wrong with the same input.

pub fn from_each(call_count: Size, message: Str) -> List<Text> {
  List.filled(call_count, "{message}")
}
