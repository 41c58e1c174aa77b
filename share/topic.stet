// What a post is about. `prompt` helps a child who can't think how to begin.
pub table Topic | label: Str     | prompt: Str {
  home          | "At home"      | "What's been happening at your place?"
  animals       | "Animals"      | "Which animal have you seen or looked after?"
  weather       | "Weather"      | "What has the sky been doing?"
  station_work  | "Station work" | "What job did you help with?"
  adventure     | "Adventure"    | "Where did you go, and what did you find?"
  made          | "I made this"  | "What did you build, bake or grow?"
}
