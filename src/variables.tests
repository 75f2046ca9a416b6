type Name = a | b
type Step = set(Name, u8) | open_branch | rewind

test "rewinding restores a copy taken at the mark" (steps: List<Step>) {
  var variables = Variables(), model = Changes(), saved = List<(Mark, Changes)>()
  for step in steps {
    match step {
      :set(name, number) => {
        variables.set(name.name, :integer(number))
        model[name.name] = :integer(number)
      }
      :open_branch => saved.push((variables.mark(), model))
      :rewind => if saved.pop() is some((mark, before)) {
        _ = variables.rewind(mark)
        model = before
      }
    }

    expect variables.current == model
  }
}
