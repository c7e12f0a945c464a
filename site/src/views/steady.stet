// Words that change at a click mustn't move a control, or the next click would land on something
// else. So this keeps room for all that its children can be, by drawing `room` unseen.
pub view Steady(room: view(), children: view()) {
  <div class="overlaid">
    <div>children()</div>
    <div class="room" aria-hidden="true">room()</div>
  </div>
}

// Draws its children on top of each other, so it's as tall as the tallest.
pub view Overlaid(children: view()) { <div class="overlaid">children()</div> }
