test terminal_number {
  "7 (mill) S 1 7 7 34819 7"       => 3
  "7 (a) b (c)) S 1 7 7 1083436 7" => 300
  "7 (mill) Z 1 7 7 0 -1"          => none
}
