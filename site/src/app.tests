import test_tabs { css, open_tab }

with test_tabs

test "a first visit opens on a sample sentence, with its proposals" {
  tab = open_tab("/")
  expect tab.texts(css(".words .name")) == ["Person?", "Product?", "Product?", "Place?"]
  expect tab.texts(css(".word:has(.closes) .text")) == ["Martín", "Times", "Pro", "Paulo"]
}
