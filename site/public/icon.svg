<svg xmlns="http://www.w3.org/2000/svg" viewBox="0 0 32 32"><rect width="32" height="32" rx="7" fill="#0e2a43"/><path fill="#e3b552" d="M17 4l9 16h-9zM15 9v11H7zM5 22h22l-4 5H9z"/></svg>
