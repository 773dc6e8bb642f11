// Those who are sitting out a round.
import locale
import ../../src/schedule { Person }

pub view Bench(bench: List<Person>) {
  if not bench.is_empty() {
    <p class="bench"><strong>"Sitting out: "</strong> {locale.list(bench.map(it => it.name))}</p>
  }
}
