// A small round picture that tells soups from pickles at a glance.
import ../../share/dishes { Dish }

pub view DishMark(dish: Dish) {
  <svg class="dish-mark {dish.name}" viewBox="0 0 48 48" role="img" aria-label={dish.label}>
    match dish {
      :soup => {
        <path d="M10 24h28c0 7-4 11-9 12v2H19v-2c-5-1-9-5-9-12z"/>
        <path d="M18 19c-2-3 2-4 0-7M24 19c-2-3 2-5 0-9M30 19c-2-3 2-4 0-7"/>
        <path d="M18 29h.1M24 31h.1M30 29h.1" stroke-width="3"/>
      }
      :pickles => {
        <path d="M17 9h14v4H17zM17 13c-2 2-4 3-4 6v17a3 3 0 0 0 3 3h16a3 3 0 0 0 3-3V19c0-3-2-4-4-6"/>
        <path d="M20 22c-1 4-1 8 0 12M28 21c1 4 0 9-1 13" stroke-width="4.5"/>
      }
    }
  </svg>
}
