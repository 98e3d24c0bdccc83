import ./helpers { texts_of }

fn content_of(line: Str) -> Content {
  [only] = read_paste(line) else panic("that isn't one line")
  only.content
}

fn bare(text: Str) -> Content { :record(Record { text, entities: none }) }

test "a record begins with a brace and a quote, spaces aside" {
  expect content_of(
    each(`{"text":" a "}`, " \t\{ \"text\": \" a \"} ", "\u{a0}" + `{"text":" a "}`)
  ) == bare(" a ")
  plain = each(
    `{braces} are fine`,
    `{}`,
    `{`,
    `[{}]`,
    `["a"]`,
    `[[{"a"`,
    `"text"`,
    `a {"text":"a"}`,
    "Ada\tO",
  )
  expect content_of(plain) == :plain(plain)
}

test "a list of records is refused whole, even if it's cut off or has a separator in it" {
  list = each(`[{"text":"a"}]`, " [\t\u{a0}\{ \"a", "[\{\"text\":\"a\u{2028}b\"}]")
  expect content_of(list) == :refused(:record_list)
}

test "the limit counts the words that the page selects, and not bytes or spaces" {
  (piece, count) =
    each((".", 2000), ("東", 2000), ("👩‍🚀", 2000), ("Ada's  ", 1000), ("go \u{200e} ", 2000))
  (full, over) = (piece.repeat(count), "{piece.repeat(count)}!")
  expect content_of(full) == :plain(full) and content_of(over) == :refused(:too_long)
  expect content_of(json.fill(`{"text":?}`, full)) == bare(full)
  expect content_of(json.fill(`{"text":?}`, over)) == :refused(:too_long)
}

test "lines are numbered with the blank ones, whatever ends them" {
  ending = each("\n", "\r\n", "\r", "\u{2028}", "\u{2029}")
  expect read_paste(["\u{feff}", `{"text":"a"}`, " ", "b", `{"text":"c"}`, ""].join(ending)) == [
    PastedLine { number: 2, content: bare("a") },
    PastedLine { number: 4, content: :plain("b") },
    PastedLine { number: 5, content: bare("c") },
  ]
}

test "any mix of line endings parts two sentences, and is left in neither" {
  for ending in texts_of(["\n", "\r", "\u{2028}", "\u{2029}"], each(1, 2, 3)) {
    expect read_paste("one {ending}two{ending}").map(it => it.content)
      == [Content.plain("one "), Content.plain("two")]
  }
}

fn lines_with_words(pasted: Str) -> List<Str> {
  unicode.split_where(pasted.trim_prefix("\u{feff}"), ends_line).filter(has_words)
}

test "a paste with no records has the lines that it always had" {
  for pasted in texts_of(["a", " ", "\{", "\n", "\r", "\u{2028}", "\u{feff}"], 4) {
    expect read_paste(pasted).map(it => it.content)
      == lines_with_words(pasted).map(it => Content.plain(it))
  }
}

test "a record is refused whole, with the reason" {
  (line, refusal) = each(
    (`{"text":"cut off`, Refusal.not_json),
    (`{"text":"a"} and more`, Refusal.not_json),
    (`{"entities":[]}`, Refusal.no_text),
    (`{"text":7}`, Refusal.no_text),
    (`{"text":"a","text":"b"}`, Refusal.no_text),
    (`{"text":"half \ud83d"}`, Refusal.no_text),
    (`{"text":"a","entities":{}}`, Refusal.no_list),
    (`{"text":"a","entities":null}`, Refusal.no_list),
    (`{"text":"a","entities":[],"entities":[]}`, Refusal.no_list),
    (`{"text":" \u200e"}`, Refusal.no_words),
    (`{"text":"two\nlines"}`, Refusal.line_ending),
    (`{"text":"a\r"}`, Refusal.line_ending),
    (`{"text":"a\u2029b"}`, Refusal.line_ending),
    ("\{\"text\":\"a\u{2028}b\"}", Refusal.line_ending),
  )

  expect content_of(line) == :refused(refusal)
}

test "other fields are ignored, whatever they hold" {
  deep = "[".repeat(200) + "]".repeat(200)
  other = each(`7`, `{"a":1,"a":2}`, `"\ud83d"`, "\"a\u{2028}b\"", deep)
  expect content_of(`{"id":` + other + `,"text":"\ufffd\ud83d\ude9a"}`) == bare("\u{fffd}🚚")
}

test "a malformed entity costs only itself" {
  malformed = each(
    `null`,
    `[0,1,"A"]`,
    `{"start":0,"end":1}`,
    `{"start":"0","end":1,"label":"A"}`,
    `{"start":0.5,"end":1,"label":"A"}`,
    `{"start":0,"end":1e99,"label":"A"}`,
    `{"start":0,"end":1,"label":7}`,
    `{"start":0,"end":1,"label":"A","label":"B"}`,
    `{"start":0,"end":1,"label":"A","text":null}`,
  )

  good = [
    `{"start":-1,"end":1.0,"label":"A","score":0.5}`,
    `{"start":2,"end":3,"label":"","text":"b"}`,
  ]
  expect content_of(`{"text":"a b","entities":[` + good.join(",{malformed},") + `]}`)
    == :record(Record {
      text: "a b",
      entities: [
        Given { start: -1, end: 1, label: "A" },
        none,
        Given { start: 2, end: 3, label: "", text: "b" },
      ],
    })
}
