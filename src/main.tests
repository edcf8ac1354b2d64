// The tests that run the real main on a simulated machine are in scenarios/, by subject.
import server/scenarios

// Only this module can name `main`, so they start their machine here.
pub fn run_main(catalog_text: Str, scene: fn()) {
  scenarios.run(main, autostart: false, files: [("catalog.json", catalog_text)], scene)
}

test spacing_for {
  1         => 1s
  3         => 333_334us
  10        => 100ms
  999_999   => 2us
  1_000_000 => 1us
}
