// A small history that the page tests share, simple enough to work out by hand.
import ./history { History }
import ./sketches { failures, passes, sketch }

// There are 100 builds, from 1 January to 10 April. Their 12 reruns take 13 minutes:
//   build 35          1 minute, after mail, cart and checkout failed
//   build 52          2 minutes, after login and tax failed
//   50, and 54 to 68  9 of 1 minute, after login failed
//   build 80          1 minute, after mail failed
pub fn shop() -> History {
  sketch([
    ("cart", passes(30) + "sss" + failures(7) + passes(60)),
    ("checkout", passes(31) + "sss" + failures(6) + passes(60)),
    ("login", passes(50) + "r.".repeat(10) + passes(30)),
    ("mail", passes(35) + "r" + passes(44) + "r" + passes(19)),
    ("print", "s".repeat(100)),
    ("search", passes(95) + failures(5)),
    ("tax", passes(52) + "r" + passes(47)),
  ])
}
