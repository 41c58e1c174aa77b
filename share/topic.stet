// What a post is about. Each topic has its own color and picture on the board.
pub table Topic | label: Str {
  home          | "At home"
  animals       | "Animals"
  weather       | "Weather"
  station_work  | "Station work"
  adventure     | "Adventure"
  made          | "I made this"
}
