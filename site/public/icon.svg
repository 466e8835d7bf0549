<svg xmlns="http://www.w3.org/2000/svg" viewBox="-2 -6 44 44"><path d="M2 24 20 8l18 16M20 8V2M9 18v12M31 18v12M17 30v-9h6v9" fill="none" stroke="#b0432c" stroke-width="4" stroke-linecap="round" stroke-linejoin="round"/></svg>
