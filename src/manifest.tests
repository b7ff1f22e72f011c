type Digit = Int where 0 <= it <= 9
type Digits = List<Digit> where it.size <= 3

test "a name is the store's exactly if it makes that name for some number" (digits: Digits) {
  name = digits.map(digit => "{digit}").join("") + each(".log", ".block", ".logs", "")
  is_made = any number in 0..1000 {
    name == block_name(number) or name == (Manifest { log_number: number }).log_name()
  }

  expect is_data_file(name) == is_made
}
