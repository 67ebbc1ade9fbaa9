// Loads the game code as a plugin, from plugin.so in the current folder.
#pragma once

#include <dlfcn.h>

#include <stdexcept>

class Plugin {
 public:
  Plugin() { load(); }

  void reload() {
    dlclose(handle_);
    if (dlopen(path, RTLD_NOW | RTLD_NOLOAD)) throw std::runtime_error("the plugin wasn't unloaded");
    load();
  }

  template <typename Function>
  Function *find(const char *name) const {
    void *function = dlsym(handle_, name);
    if (!function) throw std::runtime_error(dlerror());
    return reinterpret_cast<Function *>(function);
  }

 private:
  static constexpr const char *path = "./plugin.so";

  void load() {
    handle_ = dlopen(path, RTLD_NOW);
    if (!handle_) throw std::runtime_error(dlerror());
  }

  void *handle_;
};
