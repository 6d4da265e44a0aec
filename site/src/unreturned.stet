// Warns an agent who's about to give a customer something, if they still owe a ring.
import locale
import ../../src/customers { File }

pub view UnreturnedWarning(file: File) {
  live unreturned = file.rings.filter(it => it.stage is :approved(_)).map(it => it.serial)

  if not @unreturned.is_empty() {
    <p class="alert warning">"They haven't sent back {locale.list(@unreturned)} yet."</p>
  }
}
