<svg xmlns="http://www.w3.org/2000/svg" viewBox="0 0 9 9" shape-rendering="crispEdges">
  <path fill="#ffd27a" d="M0 0h4v2h-2v2h-2z"/>
  <path fill="#f2766b" d="M9 0h-4v2h2v2h2z"/>
  <path fill="#62d6b8" d="M0 9h4v-2h-2v-2h-2z"/>
  <path fill="#7fa6dd" d="M9 9h-4v-2h2v-2h2z"/>
</svg>
