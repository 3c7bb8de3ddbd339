// Why a flattened layout is the one that its lines describe.
part of inheritance

spec fn is_index(indexes: Map<Text, Int>, declarations: [Declaration]) -> Bool {
  (every name, at in indexes {
    0 <= at < declarations.size and declarations[at].name == name
  }) and every at, declaration in declarations { indexes.get(declaration.name) == at }
}

// `path` leads from `first` to `last`, and each step is to a parent.
spec fn is_ascent(path: [Int], first: Int, last: Int, declarations: [Declaration]) -> Bool {
  not path.is_empty()
    and (every at in path { 0 <= at < declarations.size })
    and path[0] == first
    and path[path.size - 1] == last
    and every i in 1..path.size {
      declarations[path[i - 1]].parent == declarations[path[i]].name
    }
}
