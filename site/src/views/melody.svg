<svg xmlns="http://www.w3.org/2000/svg" viewBox="0 0 60 30" preserveAspectRatio="none">
  <rect width="60" height="30" opacity="0.14"/>
  <path d="M0 15q7.5-12 15 0t15 0 15 0 15 0" fill="none" stroke="black" stroke-width="1.2" opacity="0.7"/>
</svg>
