// A person's week, drawn as three oil lamps. One is lit for each required notice, and an exception
// adds a red one.
import ../../share/limit { weekly_limit }

pub view Lamps(count: Int, ...span) {
  <span class="lamps" role="img" aria-label="{count} of {weekly_limit}" ...>
    for place in 0..max(count, weekly_limit) {
      <svg viewBox="0 0 32 32" class.lit={place < count} class.extra={place >= weekly_limit}>
        if place < count {
          <path class="flame" d="M16 1c2 4 5 6.5 5 10.5a5 5 0 0 1-10 0C11 7.5 14 5 16 1z"/>
          <path class="glow" d="M16 9c1 2 2.2 3 2.2 4.8a2.2 2.2 0 0 1-4.4 0C13.8 12 15 11 16 9z"/>
        } else {
          <path class="wick" d="M16 19.5c0-2 .3-3.5 1.5-5"/>
        }
        <path class="bowl" d="M2 18.5c5 1.5 23 1.5 28 0C29 26 23 30 16 30S3 26 2 18.5z"/>
      </svg>
    }
  </span>
}
