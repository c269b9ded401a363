<svg xmlns="http://www.w3.org/2000/svg" viewBox="0 0 32 32">
  <rect width="32" height="32" rx="7" fill="#26332c"/>
  <path d="M5 6h14v5.5H5zM13 13.25h14v5.5H13zM5 20.5h11V26H5z" fill="#e1b58e"/>
  <path d="M20.5 6H27v5.5h-6.5zM5 13.25h6.5v5.5H5zM17.5 20.5H27V26h-9.5z" fill="#d3945a"/>
</svg>
