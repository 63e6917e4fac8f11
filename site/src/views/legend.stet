// What the map's marks on shade trees mean.
import ./shapes

pub view Legend() {
  <ul class="legend">
    <Entry label="Old"><circle class="old-trunk" r="5"/></Entry>
    <Entry label="Kept"><path class="kept" d={shapes.heart}/></Entry>
    <Entry label="Goes this year"><path class="cross" d={shapes.cross}/></Entry>
    <Entry label="Gone earlier"><circle class="stump" r="2.5"/></Entry>
  </ul>
}

view Entry(label: Str, children: view()) {
  <li class="with-mark">
    <svg class="mark" viewBox="-7 -7 14 14" aria-hidden="true">children()</svg>{label}
  </li>
}
