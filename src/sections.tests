fn found_in(text: Str) -> Sections? { find(text, markdown.structure(text).headings) }

// Lists each section as its number and its level.
fn listed(text: Str) -> Text? {
  (try found_in(text)).headings
    .map(found => "{excerpt(text, found.number)}/{found.level}")
    .join(" ")
}

test "the number gives the level, whatever the marks are" {
  expect listed("# 1 a\n# 1.1 b\n#### 1.1.1 c\n# 2 d") == "1/1 1.1/2 1.1.1/3 2/1"
}

test "a chapter may be written as 1.0" {
  expect listed("# 1.0 a\n## 1.1 b\n# 2.0 c\n## 2.0 d") == "1.0/1 1.1/2 2.0/1 2.0/2"
}

test "steps, years and titles that begin with a number aren't sections" {
  expect listed("# 1 a\n### 1. Step\n### 2. Step\n# 2024 in review\n# 2 b") == "1/1 2/1"
  expect listed("# 2027 Handbook\n## 1 a\n## 2 b") == "1/1 2/1"
  expect listed("# 10 rules\n## 1 a\n## 2 b") == "1/1 2/1"
  expect listed("# 2024 in review\n## Summary\n") is none
}

test "a lone chapter isn't taken for a title because steps follow it" {
  expect listed("# 4 a\n### 1. Step\n## 4.1 b") == "4/1 4.1/2"
}

test "nor when its steps have the marks of its subsections" {
  expect listed("# 4 a\n## 1. Step\n## 2. Step\n## 4.1 b") == "4/1 4.1/2"

  // Here 2.1 has a nearer chapter 2, so the first heading is a title.
  expect listed("# 2 rules\n## 1 a\n## {each("2", "2.0")} b\n### 2.1 c")?.starts_with("1/1 2")
    == true
}

test "chapters can count past 999" { expect listed("# 999 a\n# 1000 b") == "999/1 1000/1" }

test "numbering starts at the lowest chapter" {
  expect found_in("# 0 a\n# 1 b")?.first_chapter == 0
  expect found_in("# 5 a\n# 4 b")?.first_chapter == 4
}

test "the first section has to be a chapter, even if one comes later" {
  expect found_in("## 4.1 a") fails NoChapter { line: 1, number: "4.1" }
  expect found_in("# 2027 Handbook\n\n# 04.1.2 a\n# 5 b") fails NoChapter {
    line: 3,
    number: "04.1.2",
  }

  expect listed("# 4.0 Leave\n## 4.1 a") == "4.0/1 4.1/2"
}

expect normalize("04.00.10") == "4.0.10"

test "a date is a section only if it comes next" {
  expect listed("# 999 a\n# 1000 b\n## 1000.1 c\n### 1000.1.1 d\n### 1000.1.3 e")
    == "999/1 1000/1 1000.1/2 1000.1.1/3"
  expect listed("# 1 a\n## 7.1.27 b\n## 1.2027.1 c\n## 1.2027 d")
    == "1/1 7.1.27/3 1.2027.1/3 1.2027/2"
}

test "what comes next goes by the file's own numbers, however they're written" {
  expect listed("# 1.0 a\n## 1.5 b\n### 1.2 c\n### 01.06 d\n# 2.0 e\n#### 2.1 f")
    == "1.0/1 1.5/2 01.06/2 2.0/1 2.1/2"
  expect listed("# 1 a\n## 1.1 b\n### 1.{"9".repeat(30)} c") == "1/1 1.1/2"
}

test "a date or a quantity has no say in which headings are chapters" {
  expect listed("# 7.1.2027\n## 1 a\n## 2 b") == "1/1 2/1"
  expect listed("# 10 rules\n## 7.1.2027\n## 1 a\n### 1.1 b\n#### 10.5 hours") == "1/1 1.1/2"
  expect listed("# 7.1.2027") is none
}
