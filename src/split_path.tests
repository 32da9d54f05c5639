test "a path has no empty names or dots, and keeps the others" {
  expect SplitPath("./d//../..g/") == SplitPath { is_absolute: false, names: ["d", "..", "..g"] }
  expect SplitPath("//.") == SplitPath { is_absolute: true, names: [] }
}

test "a path is below a folder whose whole names it begins with" {
  expect SplitPath("top/a/b").below(SplitPath("./top/")) == ["a", "b"]
  expect SplitPath("/top").below(SplitPath("/")) == ["top"]
  expect SplitPath(each("topmost/a", "/top/a", "a/top")).below(SplitPath("top")) is none
}

test "names may also be found further along" {
  expect SplitPath("/home/a/top/b/a/top").past(["a", "top"]) == ["b", "a", "top"]
  expect SplitPath("/home/a/b/top").past(["a", "top"]) is none
}
