<svg xmlns="http://www.w3.org/2000/svg" viewBox="0 0 32 20" fill="none" stroke="#a63d24" stroke-width="2">
  <path d="M0 19h12V9H4V1h24v8h-8v10h12"/>
</svg>
