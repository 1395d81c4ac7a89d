test "only the end of a file's name chooses its format, in any letter case" {
  expect format_of(each("a.cp", "A.CP", "a.fold.Cp", ".cp")) == :cp
  expect format_of(each("a.fold", "dir.cp/A.FoLd")) == :fold
  expect format_of(each("", "cp", "scaffold", "a.cpp", "a.cp.txt", "a.fold/b")) == :text
}
