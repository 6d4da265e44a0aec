// A ring in its finish, with its size inside.
import ../../share/catalog { Finish }

pub view RingPicture(size: Int, finish: Finish) {
  <span class="ring-picture finish-{finish.name}" aria-hidden="true"><b>"{size}"</b></span>
}
