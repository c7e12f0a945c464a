<svg xmlns="http://www.w3.org/2000/svg" viewBox="0 0 16 16" shape-rendering="crispEdges"><path fill="#74b84f" d="M0 0h16v8H8v8H0z"/><path fill="#3b86c4" d="M2 0h4v10h2v4H2z"/><path fill="#1d1a2b" d="M8 8h8v8H8z"/><path fill="#ffd95a" d="M11 9h2v2h2v2h-2v2h-2v-2H9v-2h2z"/></svg>
