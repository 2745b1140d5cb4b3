/* The slider overhangs by half a thumb at each end, so that its thumb sits on the playhead. */
input { width: calc(100% + 16px); max-width: none; height: 1.25rem; min-height: 0; margin: 0 -8px; touch-action: pan-y }

/* A finger gets more to aim at, in the same room. A near miss can't be told from stopping a glide. */
@media (pointer: coarse) {
  input { position: relative; height: 2.25rem; margin-block: -0.5rem }
}
