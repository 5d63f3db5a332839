import ./rules/tally { Stars, most_stars }

pub view StarRow(count: Stars) {
  <svg
    class="stars"
    viewBox="0 0 {most_stars * 24} 24"
    role="img"
    aria-label="{count} of {most_stars} stars"
  >
    for i in 0..most_stars {
      <path
        class.earned={i < count}
        transform="translate({i * 24 + 12} 13)"
        d="M 0 -10 L 3 -4 L 9.5 -3 L 4.8 1.6 L 6 8 L 0 5 L -6 8 L -4.8 1.6 L -9.5 -3 L -3 -4 Z"
      />
    }
  </svg>
}
