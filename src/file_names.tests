test "every name that's written is known as an output" {
  for kind in Kind.all {
    for number in 0..=9999 { expect is_output_name(file_name(kind, number)) }
  }
}
