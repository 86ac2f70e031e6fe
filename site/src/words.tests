// What the page says in Vietnamese, wherever a wrong word or a swapped number would mislead.
import test_tabs { BrowserTab, css, wait }
import ./page_helpers { forget_in, open_with }

with test_tabs

const look = "Tìm các bước còn thiếu"

fn open_in_vietnamese(text: Str) -> BrowserTab {
  tab = open_with(text)
  tab.click("Tiếng Việt")
  tab
}

test "a rejected step and its gap are told the same thing, whether or not the braids are equal" {
  (second_line, change) = each(("s3", "σ₁ σ₂ σ₂⁻¹ σ₁⁻¹ → e"), ("s3 s2 s1 s2' s1'", "σ₁ σ₂ → σ₂ σ₁"))
  tab = open_in_vietnamese("s3 s1 s2 s2' s1'\n\n{second_line}")

  // "Not exactly one move. The two lines may still be the same braid."
  expect tab.texts(css(".step p"))
    == ["Không phải đúng một phép biến đổi {change} Hai dòng vẫn có thể là cùng một bện. {look}"]

  // "There's still a gap from line 1 to line 3, so one can't yet conclude equal or different."
  expect tab.texts(css(".conclusion"))
    == ["Còn chỗ hổng từ dòng 1 đến dòng 3, nên chưa thể kết luận bằng nhau hay khác nhau."]
}

test "a search that fails claims nothing, and leaves the gap as it was" {
  tab = open_in_vietnamese("s1 s2\ns2 s1")
  conclusion = tab.texts(css(".conclusion"))
  tab.click(look)

  // "A quick search hasn't found a way. That doesn't show that there's no way."
  // Before that, "This step will be accepted as a Markov move if this line begins with ~."
  expect tab.texts(css(".step small")) == [
    "Bước này sẽ được chấp nhận là một phép Markov nếu dòng này bắt đầu bằng dấu “~”.",
    "Hai dòng vẫn có thể là cùng một bện.",
    "Lần tìm nhanh chưa thấy cách nào. Điều đó không chứng tỏ là không có cách.",
  ]
  expect tab.texts(css(".conclusion")) == conclusion
}

test "each move has its own name, and so do the steps that aren't moves" {
  text = "s3 s1 s2 s1 s2'\ns3 s2 s1 s2 s2'\ns3 s2 s1\ns3 s2 s1 s4' s4\ns3 s2 s4' s1 s4\n(s3 s2) s4' s1 s4"
  tab = open_in_vietnamese(text)
  expect tab.texts(css(".step strong"))
    == ["Hệ thức bện", "Khử cặp nghịch đảo", "Chèn cặp nghịch đảo", "Giao hoán xa"]
  expect tab.texts(css(".conclusion")) == ["Dòng 1 và dòng 6 là cùng một bện, qua 4 phép biến đổi."]

  tab.type("Các từ bện", "s1^2\ns1 s1")
  expect tab.texts(css(".step")) == ["Vẫn các ký hiệu ấy, nên không có phép biến đổi nào"]
  expect tab.texts(css(".conclusion"))
    == ["Dòng 1 và dòng 2 là cùng một bện, không cần phép biến đổi nào."]

  tab.type("Các từ bện", "s1\ns")
  expect tab.texts(css(".step")) == ["Chưa kiểm tra cho đến khi đọc được cả hai dòng"]
}

test "each Markov move has its own name, and each line's strands go with its number" {
  tab = open_in_vietnamese("s1 s5\n~ s1 s5 s6\n~ s6 s1 s5\n~ s2 s6 s1 s5 s2'")
  expect tab.texts(css(".step")) == ["Ổn định hóa", "Xoay vòng", "Liên hợp"]
  expect tab.texts(css(".conclusion")) == [
    "Dòng 1 trên 6 sợi và dòng 4 trên 7 sợi đóng lại thành cùng một liên kết, qua 3 phép biến đổi.",
  ]

  // "This move needs more strands, but line 2 has only 1. The two closures may still be one link."
  tab.type("Các từ bện", "s1\n~ e\n~ s1 s1'")
  expect tab.texts(css(".accepted, .step small")) == [
    "Khử ổn định",
    "Phép biến đổi này cần thêm sợi, mà dòng 2 chỉ có 1 sợi.",
    "Hai bện đóng vẫn có thể là cùng một liên kết.",
  ]
}

test "each count is in its own place in the sentence" {
  tab = open_in_vietnamese("s1^3 s1' s2^2")
  expect tab.name_of(css(".picture")) == "Một bện gồm 3 sợi với 6 điểm giao"
  tab.click("Nối hai đầu")
  wait(1s)
  expect tab.name_of(css(".picture")) == "Một bện đóng gồm 3 vòng với 6 điểm giao"
  expect tab.texts(css(".facts h2")) == ["3 vòng: một liên kết"]

  // "Dương" is positive, and "âm" is negative.
  tab.click("Chỉ ra nơi A và B giao nhau")
  expect tab.texts(css(".working p"))
    == ["Điểm giao của chúng: 3 dương và 1 âm.", "(3 − 1) ÷ 2 = +1"]

  // "A linking number of 0 doesn't show that the two loops can be pulled apart."
  tab.click("Chỉ ra nơi A và C giao nhau")
  expect tab.texts(css(".working .hint"))
    == ["Số liên kết bằng 0 không chứng tỏ rằng hai vòng tách rời được."]

  tab.type("Các từ bện", "s1^3")
  expect tab.texts(css(".facts h2")) == ["Một vòng: một nút"]
}

test "each mistake in a list has its own explanation" {
  tab = open_in_vietnamese("2 12\n2,\n2 s3")

  // "The list's numbers go from 1 to 11…", "A number is still missing here…", "“s” is out of
  // place…"
  expect tab.texts(css(".line .mistake")) == [
    "Các số trong dãy đi từ 1 đến 11, hoặc từ -1 đến -11, và cách nhau bằng dấu cách hoặc dấu phẩy.",
    "Ở đây còn thiếu một số. Dãy số có dạng 1 -2 hoặc [1, -2].",
    "“s” không đúng chỗ. Một dãy số phải là cả từ, với các số cách nhau bằng dấu cách hoặc dấu phẩy, như 1 -2 hoặc [1, -2].",
  ]
}

test "a warning stays on the page if forgetting may not have reached everything" {
  tab = open_in_vietnamese("s1^5")
  tab.resize(390, 800)
  tab.set_storage_full(true)
  forget_in(tab)
  wait(2m)

  // "Other tabs and saved work may not have been cleared."
  expect tab.screen().contains("Các thẻ khác và bài đã lưu có thể chưa được xóa")
  warning = tab.bounding_box(css("[data-kind=warning]"))

  // This fails if the notice that saving has failed is in the way.
  tab.point_at(css("[data-kind=warning]"), 20.0, warning.height - 10.0)
}

test "the question before forgetting gives both warnings, and each answer does as it says" {
  (answer, is_kept) = each(("Hủy", true), ("Xóa hết", false))
  tab = open_in_vietnamese("s1^5")
  tab.click("Bài đã làm")
  tab.click("Xóa bài của tôi")

  // "This can't be undone. What's in this page's other tabs in the browser will be erased too."
  expect tab.has_text(css("dialog"), "Việc này không thể hoàn tác. Nội dung ở các thẻ khác của")
  expect tab.has_text(css("dialog"), "trang này trong trình duyệt cũng sẽ bị xóa.")
  tab.click(answer)
  expect (tab.value("Các từ bện") == "s1^5") == is_kept
}
