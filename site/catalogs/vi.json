{
  "deps/extra/data_table/data_table.Say.table_search: Search": "Tìm kiếm",
  "deps/extra/data_table/data_table.Say.table_filter: Filter by {column}": "Lọc theo {column}",
  "deps/extra/data_table/data_table.Say.table_filter_in_use: Filter by {column} ({count, number})": "Lọc theo {column} ({count, number})",
  "deps/extra/data_table/data_table.Say.table_yes: Yes": "Có",
  "deps/extra/data_table/data_table.Say.table_no: No": "Không",
  "deps/extra/data_table/data_table.Say.table_number: {n, number}": "{n, number}",
  "deps/extra/data_table/data_table.Say.table_reset: Reset": "Đặt lại",
  "deps/extra/data_table/data_table.Say.table_columns: Columns": "Các cột",
  "deps/extra/data_table/data_table.Say.table_resize: Resize {column}": "Đổi độ rộng cột {column}",
  "deps/extra/data_table/data_table.Say.table_sort: Sort by": "Sắp xếp theo",
  "deps/extra/data_table/data_table.Say.table_unsorted: Default order": "Thứ tự mặc định",
  "deps/extra/data_table/data_table.Say.table_ascending: {column}, ascending": "{column}, tăng dần",
  "deps/extra/data_table/data_table.Say.table_descending: {column}, descending": "{column}, giảm dần",
  "deps/extra/data_table/data_table.Say.table_sort_rank: {column}, sort {rank, number}": "{column}, ưu tiên sắp xếp {rank, number}",
  "deps/extra/data_table/data_table.Say.table_blank: (blank)": "(trống)",
  "deps/extra/data_table/data_table.Say.table_loading: Loading…": "Đang tải…",
  "deps/extra/data_table/data_table.Say.table_no_rows: Nothing here yet": "Chưa có gì",
  "deps/extra/data_table/data_table.Say.table_no_matches: No results": "Không có kết quả",
  "deps/extra/data_table/data_table.Say.table_no_matches_hint: Try other words, or fewer filters.": "Hãy thử từ khác hoặc bớt bộ lọc.",
  "deps/extra/data_table/data_table.Say.table_clear_filters: Clear filters": "Xóa bộ lọc",
  "deps/extra/data_table/data_table.Say.table_select_row: Select {row}": "Chọn {row}",
  "deps/extra/data_table/data_table.Say.table_select_page: Select all rows shown": "Chọn mọi hàng đang hiện",
  "deps/extra/data_table/data_table.Say.table_select_all: Select all {total, number}": "Chọn cả {total, number}",
  "deps/extra/data_table/data_table.Say.table_selected: {count, number} of {total, number} selected": "Đã chọn {count, number} trên {total, number}",
  "deps/extra/data_table/data_table.Say.table_clear_selection: Clear selection": "Bỏ chọn",
  "deps/extra/data_table/data_table.Say.table_showing: {first, number}–{last, number} of {total, number}": "{first, number}–{last, number} trên {total, number}",
  "deps/extra/data_table/data_table.Say.table_page_size: Rows per page": "Số hàng mỗi trang",
  "deps/extra/zoomable/buttons.Say.zoom_in: Zoom in": "Phóng to",
  "deps/extra/zoomable/buttons.Say.zoom_out: Zoom out": "Thu nhỏ",
  "deps/extra/zoomable/buttons.Say.zoom_fit: Show all": "Xem toàn bộ",
  "site/src/words.Say.title: Braid Word Viewer": "Trình xem từ bện",
  "site/src/words.Say.editor: Braid words": "Các từ bện",
  "site/src/words.Say.editor_hint: One word to a line. s1 takes the top strand over the second, and s1^-1 takes it under.": "Mỗi dòng một từ. s1 đưa sợi trên cùng vắt qua sợi thứ hai, còn s1^-1 luồn nó xuống dưới.",
  "site/src/words.Say.line: Line {number}": "Dòng {number}",
  "site/src/words.Say.drawing: Drawing": "Hình vẽ",
  "site/src/words.Say.braid_picture: A braid of {strands, plural, one {# strand} other {# strands}} with {crossings, plural, one {# crossing} other {# crossings}}": "Một bện gồm {strands} sợi với {crossings} điểm giao",
  "site/src/words.Say.strands: {count, plural, one {# strand} other {# strands}}": "{count} sợi",
  "site/src/words.Say.add_strand: Add a strand": "Thêm một sợi",
  "site/src/words.Say.remove_strand: Remove a strand": "Bớt một sợi",
  "site/src/words.Say.nothing_typed: Type a word, such as s1 s2 s1, to see its braid.": "Hãy gõ một từ, chẳng hạn s1 s2 s1, để xem bện của nó.",
  "site/src/words.Say.drawn_up_to_mistake: This line has a mistake, so only the part before it is drawn.": "Dòng này có lỗi, nên chỉ phần đứng trước lỗi được vẽ.",
  "site/src/words.Say.more_left: More to the left": "Xem tiếp bên trái",
  "site/src/words.Say.more_right: More to the right": "Xem tiếp bên phải",
  "site/src/words.Say.join: Join the ends": "Nối hai đầu",
  "site/src/words.Say.open_up: Open the ends": "Tách hai đầu",
  "site/src/words.Say.ring_picture: A closed braid of {loops, plural, one {# loop} other {# loops}} with {crossings, plural, one {# crossing} other {# crossings}}": "Một bện đóng gồm {loops} vòng với {crossings} điểm giao",
  "site/src/words.Say.open_braid: The open braid": "Bện mở",
  "site/src/words.Say.crossings: Crossings": "Điểm giao",
  "site/src/words.Say.writhe: Sum of signs": "Tổng các dấu",
  "site/src/words.Say.arrivals: Where each strand ends": "Nơi mỗi sợi kết thúc",
  "site/src/words.Say.join_hint: Join the ends to close this braid into a knot or a link.": "Nối hai đầu để đóng bện này thành một nút hoặc một liên kết.",
  "site/src/words.Say.no_facts: There's nothing to count until this line can be read.": "Chưa có gì để đếm cho đến khi đọc được dòng này.",
  "site/src/words.Say.loops: {count, plural, one {One loop: a knot} other {# loops: a link}}": "{count, plural, =1 {Một vòng: một nút} other {# vòng: một liên kết}}",
  "site/src/words.Say.loop_strands: {count, plural, one {strand {list}} other {strands {list}}}": "{count, plural, =1 {sợi {list}} other {các sợi {list}}}",
  "site/src/words.Say.knot_hint: A linking number needs two loops, so a knot has none.": "Số liên kết cần hai vòng, nên một nút không có số này.",
  "site/src/words.Say.linking_numbers: Linking numbers": "Các số liên kết",
  "site/src/words.Say.pair: Loops": "Cặp vòng",
  "site/src/words.Say.linking_number: Linking": "Số liên kết",
  "site/src/words.Say.show_pair: Show where {first} and {second} cross": "Chỉ ra nơi {first} và {second} giao nhau",
  "site/src/words.Say.pair_hint: Choose a pair to see the crossings that are counted.": "Chọn một cặp để xem các điểm giao được đếm.",
  "site/src/words.Say.pair_crossings: Their crossings: {positive} right-handed and {negative} left-handed.": "Điểm giao của chúng: {positive} dương và {negative} âm.",
  "site/src/words.Say.zero_hint: A linking number of 0 doesn't prove that two loops come apart.": "Số liên kết bằng 0 không chứng tỏ rằng hai vòng tách rời được.",
  "site/src/words.Say.derivation: Derivation": "Dãy biến đổi",
  "site/src/words.Say.cancel: Cancel inverses": "Khử cặp nghịch đảo",
  "site/src/words.Say.insert: Insert inverses": "Chèn cặp nghịch đảo",
  "site/src/words.Say.commute: Swap far crossings": "Giao hoán xa",
  "site/src/words.Say.slide: Braid relation": "Hệ thức bện",
  "site/src/words.Say.rotate: Rotate": "Xoay vòng",
  "site/src/words.Say.conjugate: Conjugate": "Liên hợp",
  "site/src/words.Say.stabilize: Stabilize": "Ổn định hóa",
  "site/src/words.Say.destabilize: Destabilize": "Khử ổn định",
  "site/src/words.Say.restated: The same symbols, so no move is made": "Vẫn các ký hiệu ấy, nên không có phép biến đổi nào",
  "site/src/words.Say.rejected: Not one move": "Không phải đúng một phép biến đổi",
  "site/src/words.Say.rejected_hint: The two lines may still be the same braid.": "Hai dòng vẫn có thể là cùng một bện.",
  "site/src/words.Say.rejected_link_hint: The closures may still be the same link.": "Hai bện đóng vẫn có thể là cùng một liên kết.",
  "site/src/words.Say.lacks_strand: This move needs more strands, and line {line} has only {strands, plural, one {# strand} other {# strands}}.": "Phép biến đổi này cần thêm sợi, mà dòng {line} chỉ có {strands} sợi.",
  "site/src/words.Say.lacks_tilde: It would be accepted as a Markov move if this line began with “~”.": "Bước này sẽ được chấp nhận là một phép Markov nếu dòng này bắt đầu bằng dấu “~”.",
  "site/src/words.Say.unchecked: Not checked until both lines can be read": "Chưa kiểm tra cho đến khi đọc được cả hai dòng",
  "site/src/words.Say.no_steps: Write one word below another, and the step between them will be checked.": "Viết một từ bên dưới một từ khác, và bước giữa chúng sẽ được kiểm tra.",
  "site/src/words.Say.shown_equal: Lines {first} and {last} are the same braid, {moves, plural, =0 {with no moves} one {by # move} other {by # moves}}.": "Dòng {first} và dòng {last} là cùng một bện, {moves, plural, =0 {không cần phép biến đổi nào} other {qua # phép biến đổi}}.",
  "site/src/words.Say.shown_same_link: Line {first} on {from, plural, one {# strand} other {# strands}} and line {last} on {to} close to the same link, by {moves, plural, one {# move} other {# moves}}.": "Dòng {first} trên {from} sợi và dòng {last} trên {to} sợi đóng lại thành cùng một liên kết, qua {moves} phép biến đổi.",
  "site/src/words.Say.gap: There's a gap from line {from} to line {to}, so this shows nothing yet, either way.": "Còn chỗ hổng từ dòng {from} đến dòng {to}, nên chưa thể kết luận bằng nhau hay khác nhau.",
  "site/src/words.Say.unexpected: “{text}” doesn't belong here. Symbols look like s1, s2^-1 or (s1 s2)^3.": "“{text}” không đúng chỗ. Ký hiệu có dạng s1, s2^-1 hoặc (s1 s2)^3.",
  "site/src/words.Say.missing_symbol: Something is missing here. Write out every symbol, as in s1 s2 s3.": "Ở đây còn thiếu ký hiệu. Hãy viết đầy đủ từng ký hiệu, như s1 s2 s3.",
  "site/src/words.Say.missing_index: A symbol needs a number, as in s1.": "Ký hiệu cần có chỉ số, như s1.",
  "site/src/words.Say.bad_index: Symbols go from s1 to s{most}.": "Các ký hiệu đi từ s1 đến s{most}.",
  "site/src/words.Say.missing_power: A power is a whole number, as in s1^3 or s1^-1.": "Số mũ là một số nguyên, như trong s1^3 hoặc s1^-1.",
  "site/src/words.Say.unclosed_group: This bracket is never closed.": "Dấu ngoặc này chưa được đóng.",
  "site/src/words.Say.second_mark: Start a new line for the word after “{text}”.": "Hãy xuống dòng để viết từ đứng sau dấu “{text}”.",
  "site/src/words.Say.not_in_list: “{text}” doesn't belong here. A list is the whole word, with spaces or commas between its numbers, as in 1 -2 or [1, -2].": "“{text}” không đúng chỗ. Một dãy số phải là cả từ, với các số cách nhau bằng dấu cách hoặc dấu phẩy, như 1 -2 hoặc [1, -2].",
  "site/src/words.Say.missing_number: A number is missing here. Lists look like 1 -2 or [1, -2].": "Ở đây còn thiếu một số. Dãy số có dạng 1 -2 hoặc [1, -2].",
  "site/src/words.Say.bad_number: A list's numbers go from 1 to {most}, or from -1 to -{most}, with spaces or commas between them.": "Các số trong dãy đi từ 1 đến {most}, hoặc từ -1 đến -{most}, và cách nhau bằng dấu cách hoặc dấu phẩy.",
  "site/src/words.Say.too_long: A word can have up to {most} crossings.": "Một từ có tối đa {most} điểm giao.",
  "site/src/words.Say.too_deep: There are too many brackets inside one another.": "Có quá nhiều dấu ngoặc lồng nhau.",
  "site/src/words.Say.rewrite: Rewrite": "Viết lại",
  "site/src/words.Say.symbols: Symbols": "Các ký hiệu",
  "site/src/words.Say.symbol_at: {symbol} at {position}": "{symbol} ở vị trí {position}",
  "site/src/words.Say.select_hint: Select a few symbols here, in the text or in the drawing, to see their rewrites.": "Chọn vài ký hiệu ở đây, trong ô soạn thảo hoặc trên hình vẽ để xem các cách viết lại.",
  "site/src/words.Say.clear_selection: Clear the selection": "Bỏ chọn",
  "site/src/words.Say.reaches_out: The selection has no rewrite by itself, but it does with its neighbors.": "Riêng phần đã chọn thì không viết lại được, nhưng cùng các ký hiệu kề bên thì được.",
  "site/src/words.Say.no_rewrites: No relation rewrites these symbols. Inserting a pair of inverses may help.": "Không hệ thức nào viết lại được các ký hiệu này. Hãy thử chèn một cặp nghịch đảo.",
  "site/src/words.Say.choose_rewrite: {count, plural, one {There is # rewrite. Choose it} other {There are # rewrites. Choose one}} to write the next line.": "Có {count} cách viết lại. Hãy chọn để viết dòng tiếp theo.",
  "site/src/words.Say.empty_word: This is the identity, e. The only move is to insert a pair of inverses, apart from the Markov moves.": "Đây là phần tử đơn vị e. Ngoài các phép Markov, phép biến đổi duy nhất là chèn một cặp nghịch đảo.",
  "site/src/words.Say.span: symbols {first}–{last}": "ký hiệu {first}–{last}",
  "site/src/words.Say.insert_before: Insert before": "Chèn trước",
  "site/src/words.Say.insert_after: Insert after": "Chèn sau",
  "site/src/words.Say.markov_moves: Markov moves": "Các phép Markov",
  "site/src/words.Say.undo: Undo": "Hoàn tác",
  "site/src/words.Say.redo: Redo": "Làm lại",
  "site/src/words.Say.search: Look for the missing moves": "Tìm các bước còn thiếu",
  "site/src/words.Say.search_failed: A short search found no way across. That doesn't show that there is none.": "Lần tìm nhanh chưa thấy cách nào. Điều đó không chứng tỏ là không có cách.",
  "site/src/words.Say.examples: Examples": "Ví dụ",
  "site/src/words.Say.knots_and_links: Knots and links": "Nút và liên kết",
  "site/src/words.Say.derivations: Derivations and puzzles": "Dãy biến đổi và câu đố",
  "site/src/words.Say.trefoil: Trefoil knot": "Nút ba lá",
  "site/src/words.Say.figure_eight: Figure-eight knot": "Nút số tám",
  "site/src/words.Say.hopf: Hopf link": "Liên kết Hopf",
  "site/src/words.Say.solomon: Solomon's link": "Liên kết Solomon",
  "site/src/words.Say.whitehead: Whitehead link": "Liên kết Whitehead",
  "site/src/words.Say.borromean: Borromean rings": "Các vòng Borromeo",
  "site/src/words.Say.turks_head: Turk's head knot": "Nút Turk's head",
  "site/src/words.Say.torus: Torus link T(4, 6)": "Liên kết xuyến T(4, 6)",
  "site/src/words.Say.full_twist: A full twist is two half twists": "Một vòng xoắn là hai nửa vòng",
  "site/src/words.Say.conjugates: Neighbors are conjugate": "Hai phần tử sinh kề nhau thì liên hợp",
  "site/src/words.Say.two_trefoils: Two braids close to the trefoil": "Hai bện cùng đóng thành nút ba lá",
  "site/src/words.Say.untangle: Puzzle: untangle it in 4 moves": "Câu đố: gỡ rối trong 4 bước",
  "site/src/words.Say.pass_through: Puzzle: pass a twist in 4 moves": "Câu đố: dời chỗ xoắn trong 4 bước",
  "site/src/words.Say.drop_a_strand: Puzzle: drop a strand in 4 moves": "Câu đố: bớt một sợi trong 4 bước",
  "site/src/words.Say.previous_line: Previous line": "Dòng trước",
  "site/src/words.Say.next_line: Next line": "Dòng sau",
  "site/src/words.Say.earlier_work: Earlier work": "Bài đã làm",
  "site/src/words.Say.share: Copy link": "Chép link",
  "site/src/words.Say.copied: The link to this derivation is copied.": "Đã chép đường dẫn đến dãy biến đổi này.",
  "site/src/words.Say.not_copied: This browser wouldn't copy the link.": "Trình duyệt không cho chép đường dẫn.",
  "site/src/words.Say.opened_link: Opened the link's derivation. Undo brings back your own.": "Đã mở dãy biến đổi từ đường dẫn. Bấm Hoàn tác để lấy lại bài của bạn.",
  "site/src/words.Say.broken_link: That link is incomplete, so nothing was opened.": "Đường dẫn không đầy đủ, nên chưa mở được gì.",
  "site/src/words.Say.forget: Forget my work": "Xóa bài của tôi",
  "site/src/words.Say.forget_question: Forget all your work in this browser?": "Xóa toàn bộ bài của bạn trong trình duyệt này?",
  "site/src/words.Say.forget_detail: The present text and all earlier work will be erased. This can't be undone. The page's other tabs in this browser are cleared too.": "Bài hiện tại và mọi bài đã làm sẽ bị xóa. Việc này không thể hoàn tác. Nội dung ở các thẻ khác của trang này trong trình duyệt cũng sẽ bị xóa.",
  "site/src/words.Say.forget_accept: Forget it all": "Xóa hết",
  "site/src/words.Say.forget_decline: Cancel": "Hủy",
  "site/src/words.Say.not_all_forgotten: This tab is cleared, but the browser's storage is full or blocked. Other tabs and saved work may not have been cleared. Close the other tabs, and clear this site's data in the browser's settings.": "Thẻ này đã được xóa sạch, nhưng bộ nhớ của trình duyệt đã đầy hoặc bị chặn. Các thẻ khác và bài đã lưu có thể chưa được xóa. Hãy đóng các thẻ khác và xóa dữ liệu của trang này trong phần cài đặt của trình duyệt.",
  "site/src/words.Say.help: Help": "Trợ giúp",
  "site/src/words.Say.close: Close": "Đóng",
  "site/src/words.Say.help_writing: Writing a word": "Cách viết một từ",
  "site/src/words.Say.help_generator: The strand in row 1 passes over the one in row 2. Rows count from the top, and words read from the left.": "Sợi ở hàng 1 vắt qua phía trên sợi ở hàng 2. Các hàng được đếm từ trên xuống, và từ được đọc từ trái sang.",
  "site/src/words.Say.help_inverse: The inverse, in which it passes under.": "Phần tử nghịch đảo: sợi ấy luồn xuống dưới.",
  "site/src/words.Say.help_power: Powers and groups, which are expanded into single crossings.": "Lũy thừa và dấu ngoặc, được khai triển thành từng điểm giao.",
  "site/src/words.Say.help_identity: The identity, which has no crossings.": "Phần tử đơn vị, không có điểm giao nào.",
  "site/src/words.Say.help_list: A list of numbers, here σ₁ σ₂⁻¹, with spaces or commas between them. A list is the whole word, so it takes no power and doesn't mix with symbols. The lines that the page writes below it are lists too.": "Một dãy số, ở đây là σ₁ σ₂⁻¹, với các số cách nhau bằng dấu cách hoặc dấu phẩy. Dãy số phải là cả từ, nên không có số mũ và không viết lẫn với ký hiệu. Các dòng mà trang viết bên dưới nó cũng là dãy số.",
  "site/src/words.Say.help_lone_one: The list of just σ₁ needs its brackets, since a lone 1 is the identity.": "Dãy số chỉ có σ₁ thì phải viết trong ngoặc, vì số 1 đứng một mình là phần tử đơn vị.",
  "site/src/words.Say.help_comment: A comment. A line may also start with “=”, or with “~” for a Markov move.": "Chú thích. Một dòng cũng có thể bắt đầu bằng dấu “=”, hoặc dấu “~” để dùng phép Markov.",
  "site/src/words.Say.help_moves: The permitted moves": "Các phép biến đổi được phép",
  "site/src/words.Say.help_steps: A step is accepted if it makes just one of these moves, in one place and in either direction. A step that isn't accepted may only need more lines.": "Một bước được chấp nhận nếu nó dùng đúng một phép dưới đây, tại một chỗ, theo chiều nào cũng được. Bước chưa được chấp nhận có thể chỉ cần thêm vài dòng.",
  "site/src/words.Say.help_cancel: A symbol and its inverse, in either order, can be cancelled or inserted.": "Có thể khử hoặc chèn một ký hiệu cùng nghịch đảo của nó, theo thứ tự nào cũng được.",
  "site/src/words.Say.help_commute: Symbols whose numbers differ by 2 or more can be swapped, whatever their signs.": "Hai ký hiệu có chỉ số chênh nhau từ 2 trở lên thì đổi chỗ được, bất kể dấu.",
  "site/src/words.Say.help_slide: The numbers are neighbors. With inverses, σᵢᵃ σⱼᵇ σᵢᶜ = σⱼᶜ σᵢᵇ σⱼᵃ holds for signs a, b and c unless they alternate.": "Hai chỉ số kề nhau. Khi có nghịch đảo, σᵢᵃ σⱼᵇ σᵢᶜ = σⱼᶜ σᵢᵇ σⱼᵃ đúng với các dấu a, b, c, trừ khi chúng đan dấu.",
  "site/src/words.Say.help_closure: Closing a braid": "Đóng một bện",
  "site/src/words.Say.help_linking: Each row's end is joined to its own start. The linking number of two loops is half the sum of the signs where they cross each other. A generator is right-handed and counts +1, and an inverse counts −1.": "Điểm cuối của mỗi hàng được nối với điểm đầu của chính hàng đó. Số liên kết của hai vòng bằng nửa tổng các dấu tại những chỗ chúng giao nhau. Phần tử sinh cho điểm giao dương, tính là +1, còn nghịch đảo tính là −1.",
  "site/src/words.Say.help_tilde: Start a line with ~, ∼ or \\sim to claim that it closes to the same link as the line above. That step may be one of the moves above, or one of these. A and B are any nonempty words, and w is any word.": "Hãy bắt đầu một dòng bằng ~, ∼ hoặc \\sim để khẳng định rằng nó đóng lại thành cùng một liên kết với dòng trên. Bước đó có thể là một phép ở trên, hoặc một phép dưới đây. A và B là các từ khác rỗng bất kỳ, còn w là một từ bất kỳ.",
  "site/src/words.Say.help_rotate: The start of the word goes around the closure to its end.": "Phần đầu của từ đi vòng theo bện đóng về cuối từ.",
  "site/src/words.Say.help_conjugate: A word goes on one end and its inverse on the other, or both come off. It can only cross strands that are already there.": "Thêm một từ vào một đầu và nghịch đảo của nó vào đầu kia, hoặc bỏ cả hai đi. Từ đó chỉ được dùng các sợi đã có.",
  "site/src/words.Say.help_stabilize: A braid on n strands gets one more, which crosses the last just once, with either sign.": "Bện có n sợi được thêm một sợi, giao với sợi cuối đúng một lần, với dấu nào cũng được.",
  "site/src/words.Say.help_destabilize: Exactly the reverse, so w can't touch the last strand. No other moves change the number of strands, and the strand buttons work only before the first “~”.": "Đúng là phép ngược lại, nên w không được chạm đến sợi cuối. Không phép nào khác làm thay đổi số sợi, và các nút thêm bớt sợi chỉ dùng được trước dấu “~” đầu tiên.",
  "document: Braid Word Viewer": "Trình xem từ bện",
  "text: Your changes couldn't be saved on this device.": "Không lưu được các thay đổi trên thiết bị này.",
  "text: Enter the year in full.": "Hãy nhập đầy đủ năm.",
  "text: A change wasn't kept, because its item has been closed, replaced or removed.": "Một thay đổi không được giữ lại vì mục của nó đã bị đóng, thay thế hoặc xóa.",
  "text: This page changed before you could answer “{text}”": "Trang đã thay đổi trước khi bạn kịp trả lời “{text}”",
  "text: Cancel": "Hủy",
  "text: OK": "Đồng ý",
  "text: Dismiss": "Đóng",
  "text: This isn't valid.": "Giá trị không hợp lệ.",
  "text: This page has changed, and your text may not have been saved. You had typed: “{text}”": "Trang đã thay đổi và nội dung của bạn có thể chưa được lưu. Bạn đã gõ: “{text}”",
  "text: Something went wrong.": "Đã xảy ra lỗi.",
  "text: This page did not load fully.": "Trang chưa tải xong.",
  "text: Reload": "Tải lại",
  "text: (what you haven't saved will be lost)": "(nội dung chưa lưu sẽ bị mất)",
  "text: Notifications": "Thông báo",
  "text: This browser is too old for this page, so parts of it may not work.": "Trình duyệt này quá cũ, nên một số phần của trang có thể không hoạt động."
}
