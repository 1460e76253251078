// A run is stored in one byte up to 31 pops, and in two up to 4095.
table Length   | count: Size {
  one          | 1
  two          | 2
  fills_a_byte | 31
  needs_two    | 32
  fills_two    | 4095
  needs_three  | 4096
}

type Step = add(Form, Length) | remove(Length)
type Steps = List<Step> where it.size <= 20

test "a queue gives the same forms as a plain one" (steps: Steps) {
  var queue = PopQueue.new(), model = Deque<Form>()
  for step in steps {
    match step {
      :add(form, length) => for _ in 0..length.count {
        queue.add(form, 1)
        model.push_back(form)
      }
      :remove(length) => for _ in 0..length.count {
        expect queue.take_oldest() == model.pop_front()
      }
    }

    expect queue.is_empty() == model.is_empty()
  }

  for form in model { expect queue.take_oldest() == form }
  expect queue.take_oldest() is none and queue.size() == 0
}

test "a run takes no room until the form changes, and then very little" {
  form = each(Form.all)
  (count, bytes) = each((1, 1), (31, 1), (32, 2), (4095, 2), (4096, 3), (524_288, 4))
  var queue = PopQueue.new()
  for _ in 0..count { queue.add(form, 1) }
  expect queue.size() == 0
  queue.add(if form is :short { :long } else { :short }, 1)
  expect queue.size() == bytes
}
