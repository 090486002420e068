fn divided(text: Str) -> Text { tokenize(text).0.map(token => Text(token.text)).join("|") }

test divided {
  "(Can't, O’Dea's!)"      => "(|Can't|,|O’Dea's|!|)"
  "a.b_c. 'd' e,f"         => "a.b_c|.|'|d|'|e|,|f"
  "Inc.'s 's' 'so"         => "Inc|.|'s|'|s|'|'|so"
  "1,000.50 at 3:05, 6"    => "1,000.50|at|3:05|,|6"
  "Zoe\u{308} नमस्ते 한국어" => "Zoe\u{308}|नमस्ते|한국어"
  "サーバーSQLの"          => "サ|ー|バ|ー|SQL|の"
  "は１，８：0，円"        => "は|１，８：0|，|円"
  "ราคา๑๒,๘บาท"            => "ร|า|ค|า|๑๒,๘|บ|า|ท"
  "လာ၁၂"                   => "လ|ာ|၁၂"
  "hi👍🏽"                   => "hi|👍🏽"
}
