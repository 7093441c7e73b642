import test_tabs { open_tab, role }

test "there's a sample of each level's lace" with test_tabs {
  expect open_tab("/").count(role(:img)) == 3
}
