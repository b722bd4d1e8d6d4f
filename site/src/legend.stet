// What each of the forecast's marks means, for the panel and the guide.
import ./picture/marks { Kind }

pub view Legend() {
  <ul class="legend">
    for kind in Kind.all {
      <li>
        <svg viewBox="-16 -16 32 32" aria-hidden="true">
          <path
            d={marks.shape(kind)}
            fill={kind.color}
            fill-rule="evenodd"
            stroke={marks.edge}
            stroke-width="4.6"
            stroke-linejoin="round"
            paint-order="stroke"
          />
        </svg>
        {kind.label}
      </li>
    }
  </ul>
}
